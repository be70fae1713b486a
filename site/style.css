@import "stet/look";

@palette { color: #1f4b99; gray: warm }

:root {
  --airmail: repeating-linear-gradient(
    -45deg, #c8372d 0 14px, transparent 14px 24px, #2a5bb5 24px 38px, transparent 38px 48px
  );
}

/* The frame */
.shell > header, .sign-in {
  background-image: var(--airmail);
  background-size: 100% 5px;
  background-repeat: no-repeat;
}
.me { display: flex; align-items: center; gap: .5rem; color: inherit; text-decoration: none; line-height: 1.2 }
.me small { display: block; color: var(--muted-foreground) }

/* Forms and tables */
.short-form { max-width: 28rem }
.form-dialog { width: 30rem }
.inline-form { display: flex; flex-flow: row wrap; align-items: start; gap: 1rem }
.inline-form > div { flex: 1 1 12rem }
.inline-form > button { margin-top: 1.65rem }
.row-buttons { display: flex; justify-content: end; gap: .25rem }

/* Signing in */
.lobby { padding-top: 12vh }
.sign-in { width: 100%; max-width: 24rem; margin-inline: auto; padding: 2rem }
.sign-in > svg { width: 2.5rem; height: 2.5rem; color: var(--primary-text) }
.signed-out { visibility: hidden }
.sign-in-again { width: 26rem; border: 0; background: none; box-shadow: none }
.sign-in-again[open] { display: grid; gap: 1rem }
.sign-in-again > .row { order: -1 }
.sign-in-again::backdrop { background: var(--background) }
