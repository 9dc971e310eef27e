/* The whole dialog scrolls, so that no line can hide above the total. */
.invoice { max-height: none }

.total {
  display: flex;
  justify-content: space-between;
  margin: 0;
  padding: 6px 0 0;
  border-top: 3px double var(--ink);
  color: var(--ink);
  font: 700 21px var(--font-heading);
}
