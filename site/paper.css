/* What changes on paper, whatever its width. */
@media print {
  /* A panel stays in its place, and on one sheet if it fits. So do the map and each line. */
  .panel, .map, .board tr { break-inside: avoid }
  .complaint { min-height: 0 }

  /* Room at the page's foot could spill onto a blank sheet. */
  main { padding-bottom: 0 }

  /* A printer may leave backgrounds out, so the van's line is in full ink, inside a blue frame. */
  .board .van {
    --muted-foreground: var(--foreground);
    outline: 3px solid var(--cold);
    outline-offset: -3px;
  }
}
