@import "stet/look";

@palette { color: #1f5f6b; gray: warm }

:root {
  --font-heading: "Iowan Old Style", "Palatino Linotype", Palatino, Georgia, "Liberation Serif", serif;
  --font-size: 15px;
  --radius: 6px;
  --background: light-dark(#faf7f0, #171513);
  --paper: light-dark(#fffefb, #211f1c);
  --blank-page: light-dark(#e9e3d6, #38342f);
}

.shell > header { background: light-dark(#f2ede2, #11100e) }
.brand { font: 700 1.45rem var(--font-heading) }
h1 { font-size: 2.1rem }
h2 { font: 700 1.35rem/1.25 var(--font-heading) }
.list small { white-space: normal }
small.danger { color: var(--destructive) }
.card { background: var(--paper) }
.alert { max-width: none }

/* Whatever is inside one of these draws in that genre's color. */
.genre-poetry { --genre: light-dark(#86407f, #d49bce) }
.genre-fiction { --genre: light-dark(#27688f, #7fb8dc) }
.genre-essay { --genre: light-dark(#5a7229, #adc573) }
.genre-review { --genre: light-dark(#9a6312, #e0b062) }

.title { font: 600 1.1rem/1.3 var(--font-heading) }
a.title, a.quiet { color: inherit; text-decoration: none }
a.title:hover, a.quiet:hover { text-decoration: underline }

.pin { width: fit-content }

/* Fields that share a line while there's room. */
.fields {
  display: grid;
  grid-template-columns: repeat(auto-fit, minmax(min(var(--field-width, 11rem), 100%), 1fr));
  gap: 1rem;
  align-items: start;
}

dialog.roomy { width: min(52rem, 100vw - 2rem); max-width: none }

/* In a small window a toast would lie over the threats in a forecast. So only a refusal or a failure
   shows then, in room that the dialog gives up. */
@media (width < 44rem), (height < 35rem) {
  dialog.roomy .toast:not([data-kind=error]) { display: none }
  dialog.roomy .toasts { --toasts-inset: auto 1rem .5rem auto }
  dialog.roomy:has(.toast[data-kind=error]) { max-height: calc(100dvh - 7.5rem) }
}

/* Two columns that become one on a narrow screen. */
.spread {
  display: grid;
  grid-template-columns: repeat(auto-fill, minmax(min(max(24rem, 40%), 100%), 1fr));
  gap: 2.5rem 2rem;
  align-items: start;
  outline: none;
}
