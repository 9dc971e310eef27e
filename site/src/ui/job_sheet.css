.jobs { column-gap: 14px; max-width: 100%; margin: 0 0 0 auto; border: 0; box-shadow: none }
.job-label { position: relative; display: grid; justify-items: center; padding-block: 2px 6px; font-size: 14px }
.rosettes { --rosette: 11px; display: flex; gap: 2px }

.brief { display: flex; flex-wrap: wrap; align-items: center; gap: 6px 24px }
p { flex: 1 1 18rem; margin: 0; line-height: 1.25 }
q { font: italic 17px/1.25 var(--font-heading) }
.client { color: var(--muted-foreground); font-size: 13px; white-space: nowrap }

dl { display: flex; gap: 18px; margin: 0; text-align: center }
dl > div { display: block }
dt { font-size: 11px; letter-spacing: 0.08em; text-transform: uppercase }
dd { margin: 0; font: 700 23px/1.1 var(--font-heading) }

@media (max-width: 980px) {
  .jobs { display: grid; grid-template-columns: repeat(5, 1fr); gap: 2px 6px; width: 100% }
  .job-label { width: 100% }
}

@media (max-width: 700px) {
  .jobs { grid-template-columns: repeat(3, 1fr) }
  dl { flex: 1; justify-content: space-around }
}
