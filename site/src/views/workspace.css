.workspace, .sections { display: grid; grid-template: auto minmax(0, 1fr) / minmax(0, 1fr) }
.workspace { --gutter: clamp(0.6rem, 2vw, 1.25rem); height: 100dvh }
.sections { height: 100% }
.tabs { margin: 0.5rem var(--gutter) 0 }
.scroller { position: relative; height: 100%; margin: 0; padding: var(--gutter); overflow: auto }

@media print {
  .workspace { display: none }
}
