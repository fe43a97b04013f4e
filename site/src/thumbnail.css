.thumbnail {
  display: inline-block;
  flex: none;
  width: 1.75rem;
  margin-inline-end: 0.55rem;
  vertical-align: -0.25rem;
  fill: var(--plastic);
}
