.docket {
  display: flex;
  flex-wrap: wrap;
  align-items: center;
  gap: 6px;
  margin-top: 7px;
  padding-top: 7px;
  border-top: 1px dashed var(--rule);
  outline: none;
}

p { flex: 1; margin: 0; line-height: 1.15 }
b { display: block }
.tools { display: flex }

/* A delivery takes one row, where there's the width for it. */
.van-choices { display: contents }

/* In less, its words go above its controls. */
@container (width <= 440px) {
  .docket { align-content: start; justify-content: space-between; column-gap: 0 }
  p { flex-basis: 100% }
  b { display: inline }
}

/* In less again, its controls may not fit on one row, so its choices go below, as a visit's do. */
@container (width <= 370px) {
  p { flex-basis: 0 }
  .van-choices { display: flex; flex-basis: 100%; order: 1; gap: 6px }
}

/* A visit always has its words and tools on one row, and its choices below. */
p.visit { flex: 1; font-size: 13px }
.wasted { color: var(--berry) }
.visit-choices { display: flex; flex-basis: 100%; align-items: center; gap: 6px }
select { align-self: stretch; width: auto; height: auto; min-height: 0; padding-block: 0 }

/* The docket keeps room for the tallest thing that its garden can book, so that the cards below
   never move under a finger. If you add a control or lengthen a message, add a plan that shows it
   to `showings` in steadiness.tests. If that then fails, raise the height of its layout here. */
.docket { min-height: var(--delivery-room) }
.docket.has-fitter { min-height: max(var(--delivery-room), var(--visit-room)) }

/* Each layout's height, and what it has to fit, besides 8px above and 6px between rows. With a
   mouse, the tools are 32px high and the choices 30px. A line is 18px, or 15px in a visit. */
.docket {
  --one-row: 44px;        /* two lines, beside the choices and tools */
  --words-above: 66px;    /* one line, over the choices and tools */
  --choices-below: 92px;  /* two lines beside the tools, over the choices */
  --short-visit: 80px;    /* two lines beside the tools, over the choices */
  --long-visit: 126px;    /* five lines beside the tools, over the choices, even for a finger */
}

/* For a finger, the tools are 44px and the choices 36px. Words wrap sooner beside them. */
@media (pointer: coarse) {
  .docket {
    --one-row: 78px;         /* three lines */
    --words-above: 78px;     /* one line */
    --choices-below: 102px;  /* two lines */
    --short-visit: 102px;    /* three lines */
  }
}

/* Just one layout applies to a delivery at any width of the panel, and one to a visit. */
@container (440px < width)          { .docket { --delivery-room: var(--one-row) } }
@container (370px < width <= 440px) { .docket { --delivery-room: var(--words-above) } }
@container (width <= 370px)         { .docket { --delivery-room: var(--choices-below) } }

@container (300px < width)          { .docket { --visit-room: var(--short-visit) } }
@container (width <= 300px)         { .docket { --visit-room: var(--long-visit) } }
