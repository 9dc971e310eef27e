/* The whole dialog scrolls, so that no line can hide above the total. */
.invoice { max-height: none }

/* A van-load's names and days need all the width that a phone has. */
.invoice :global(:is(th, td):not(:first-child)) { padding-left: 0 }
.invoice :global(:is(th, td):not(:last-child)) { padding-right: 8px }

.total {
  display: flex;
  justify-content: space-between;
  margin: 0;
  padding: 6px 0 0;
  border-top: 3px double var(--ink);
  color: var(--ink);
  font: 700 21px var(--font-heading);
}
