/* On a phone, this leaves room for the form's first question. */
@media (max-width: 40rem) {
  header.answering { margin-bottom: .6rem }
  header.answering h1 { font-size: 1.5rem }
  header.answering > :global(ol) { display: none }
}
