.toolbar { --gap: 0.3rem }

@media (max-width: 560px) {
  .toolbar :global(svg) { display: none }
}
