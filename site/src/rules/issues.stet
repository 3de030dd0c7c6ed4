// What the editor plans for an issue, and the limit on how often one writer appears.
import time { YearMonth }
import ./pieces { Genre }

pub type PageCount = Int where 0 <= it <= 999, "Give from 0 to 999 pages."

pub data Allowance { poetry: PageCount, fiction: PageCount, essay: PageCount, review: PageCount }

pub fn Allowance.pages_for(self, genre: Genre) -> PageCount {
  match genre {
    :poetry => @poetry
    :fiction => @fiction
    :essay => @essay
    :review => @review
  }
}

// The claims about pages call `pages_for` too, so they wouldn't notice if it mixed two genres up.
pub proof fn each_genre_has_its_own_pages(allowance: Allowance) {
  claim Genre.all.map(genre => allowance.pages_for(genre))
    == [allowance.poetry, allowance.fiction, allowance.essay, allowance.review]
}

pub data Issue { key month: YearMonth, theme: Text = "", allowance: Allowance }

pub type IssueCount = Int where 0 <= it <= 99, "Give from 0 to 99 issues."
pub type PieceCount = Int where 1 <= it <= 99, "Give from 1 to 99 pieces."

// After appearing in an issue, a writer sits out the next `issues_off` issues.
pub data WriterLimit { issues_off: IssueCount = 2, pieces_per_issue: PieceCount = 3 }
