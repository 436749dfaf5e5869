.headline { max-width: none; font-size: 1.1rem; font-weight: 600 }
.forecast a { font-weight: 600 }
.forecast .row { --gap: 0.25rem 0.75rem; margin-bottom: 0.25rem }
.forecast b { font-weight: 600 }
