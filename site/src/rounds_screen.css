/* On a phone, a long badge goes under its round's title. */
.earlier li { flex-wrap: wrap; row-gap: .35rem }
.earlier li > div { flex-basis: 10rem }
