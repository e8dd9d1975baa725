@media screen {
  .workspace { display: grid; grid-template: auto minmax(0, 1fr) / minmax(0, 1fr); height: 100dvh }
  .half { position: relative; height: 100%; padding: clamp(0.6rem, 2vw, 1.25rem); overflow: auto }
}
