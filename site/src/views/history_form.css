.form { --gap: .6rem; font-size: .9rem }
.form ul { margin: 0; padding: 0; list-style: none; font: .8rem / 1.6 var(--font-code) }
.form li { margin: 0; padding-left: 2ch; text-indent: -2ch }
