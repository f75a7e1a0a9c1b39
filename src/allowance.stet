// How much one account may add in a day.
