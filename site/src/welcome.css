.welcome { display: grid; min-height: 100dvh; max-width: none; margin: 0; padding: 0 }

.pitch {
  display: flex;
  flex-direction: column;
  gap: 1.25rem;
  padding: clamp(1.5rem, 6vw, 5rem);
  padding-bottom: 0;
  background: var(--panel);
  color: white;
}

.pitch h1 { max-width: 10em; margin: 0; text-wrap: wrap; color: inherit; font-size: clamp(1.9rem, 4.5vw, 3.4rem); line-height: 1.1 }
.pitch p { max-width: 32em; font-size: 1.1rem }
.pitch svg { width: 100%; max-width: 36rem; height: auto; margin-top: auto }

.entry { place-self: center; width: min(24rem, 100% - 2rem); padding-block: 2rem }

@media (min-width: 56rem) { .welcome { grid-template-columns: 6fr 5fr } }
@media (max-width: 55.99rem) { .pitch svg { max-width: 15rem; align-self: end } }
