h2 { outline: none }
p { margin-block: 0.7em; color: inherit }
