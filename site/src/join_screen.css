.invitation { padding: 1.5rem 1.5rem var(--scene-height); border-radius: calc(var(--radius) * 1.5); --gap: 0.4rem; --scene-height: 8rem }
.invitation h1 { font-size: 2rem }
