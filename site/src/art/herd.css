.animal:focus:not(:focus-visible) { outline: none }
