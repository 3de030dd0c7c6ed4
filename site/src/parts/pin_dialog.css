.link { font-size: .92em }
