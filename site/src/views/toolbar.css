.row { --gap: 0.45rem }
.new { border-color: transparent; background: #ffdb4d; color: #2a2400 }
.new:hover { background: #ffe785 }
.tools { --gap: 0.2rem; flex-wrap: nowrap }
.tools small { font-size: 0.78rem; line-height: 1.2; text-align: end }
