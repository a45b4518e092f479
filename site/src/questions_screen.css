.title-cell { padding-block: .375rem }
.title-cell a { margin-inline-end: .5rem; font-weight: 600; line-height: 1.6 }
