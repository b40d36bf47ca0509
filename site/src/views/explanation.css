p, li { font: 1.02rem/1.5 var(--font-heading); color: #d8cdb5 }
ol { margin: 0; padding-inline-start: 1.4rem }
.explanation h2:not(:first-child) { margin-top: 1rem }
