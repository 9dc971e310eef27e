.docket {
  display: flex;
  flex-wrap: wrap;
  align-items: center;
  gap: 6px;
  min-height: 44px;
  margin-top: 7px;
  padding-top: 7px;
  border-top: 1px dashed var(--rule);
  outline: none;
}

p { flex: 1; margin: 0; line-height: 1.15 }
b { display: block }
.tools { display: flex }
.van-choices { display: contents }

/* Its height doesn't depend on what's booked, so the cards below never move under a finger. */
@container (max-width: 440px) {
  .docket { align-content: start; justify-content: space-between; column-gap: 0; min-height: 66px }
  p { flex-basis: 100% }
  b { display: inline }
}

/* A visit takes more room than a delivery, so a garden that has the fitter always leaves that much. */
.has-fitter { min-height: 80px }
p.visit { flex: 1; font-size: 13px }
.wasted { color: var(--berry) }
.visit-choices { display: flex; flex-basis: 100%; align-items: center; gap: 6px }
select { align-self: stretch; width: auto; height: auto; min-height: 0; padding-block: 0 }

/* A delivery's controls may not fit on one row here, so they're set out as a visit's are. */
@container (max-width: 370px) {
  .docket { min-height: 92px }
  p { flex-basis: 0 }
  .van-choices { display: flex; flex-basis: 100%; order: 1; gap: 6px }
}

/* Buttons are bigger for a finger. */
@media (pointer: coarse) {
  .docket { min-height: 78px }
  .has-fitter { min-height: 102px }

  @container (max-width: 370px) {
    .docket { min-height: 102px }
  }
}

/* What came of a visit can run to five lines. */
@container (max-width: 300px) {
  .docket.has-fitter { min-height: 126px }
}
