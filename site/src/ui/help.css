h2 { font-size: 24px; outline: none }
ol { margin: 0 0 14px; padding-left: 1.3rem }
li { margin-top: 6px }
