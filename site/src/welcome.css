.welcome {
  display: flex;
  flex-wrap: wrap;
  align-content: center;
  align-items: center;
  justify-content: center;
  gap: 2rem 4rem;
  max-width: 70rem;
  min-height: 100dvh;
  margin-inline: auto;
  padding: 1.5rem;
}

.welcome > .stack { --gap: 1.25rem; flex: 1 1 24rem; min-width: 0 }
h1 { font-size: clamp(1.75rem, 4.5vw, 3rem); line-height: 1.1 }
.lead { color: var(--muted-foreground); font-size: 1.125rem }
.example { --card: var(--background) }

.road-sign {
  display: flex;
  align-items: center;
  gap: .5rem;
  width: fit-content;
  padding: .625rem 1.125rem;
  border-radius: .625rem;
  outline: 2px solid white;
  outline-offset: -5px;
  background: #14663f;
  color: white;
  font-size: 1.125rem;
  font-weight: 700;
}
