.welcome { display: grid; min-height: 100dvh; grid-template-columns: 1.2fr 1fr }
.pitch { display: grid; align-content: center; gap: 1rem; padding: 3rem 4rem 16rem; --scene-height: 16rem }
.pitch h1 { font-size: clamp(2rem, 4vw, 3.25rem); line-height: 1.1 }
.pitch p { max-width: 30rem; font-size: 1.15rem }
.entry { align-self: center; padding: 1.5rem }

@media (max-width: 48rem) {
  .welcome { grid-template-columns: 1fr; align-content: start }
  .pitch { padding: 2rem 1.5rem 7.5rem; --scene-height: 7.5rem }
  .pitch p { font-size: 1rem }
}
