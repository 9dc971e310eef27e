.docket {
  display: flex;
  flex-wrap: wrap;
  align-items: center;
  gap: 6px;
  min-height: 44px;
  margin-top: 7px;
  padding-top: 7px;
  border-top: 1px dashed var(--rule);
  outline: none;
}

p { flex: 1; margin: 0; line-height: 1.15 }
b { display: block }
.tools { display: flex }

/* Its height doesn't depend on what's booked, so the cards below never move under a finger. */
@container (max-width: 440px) {
  .docket { align-content: start; justify-content: space-between; column-gap: 0; min-height: 66px }
  p { flex-basis: 100% }
  b { display: inline }
}
