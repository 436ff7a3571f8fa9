.gazette { padding: 0.6rem 1rem; border-bottom: 1px solid var(--rule); background: var(--paper) }
h2 { margin-bottom: 0.2em; font-size: 1.3em }
ul { margin: 0; padding: 0; list-style: none }
li { margin: 0.15em 0; padding-left: 1.1em; text-indent: -1.1em }

/* Where the whole valley fits the window, the news goes in its sky. */
@media (min-width: 1120px) {
  .gazette {
    position: absolute;
    inset: 0.8cqw 3.8cqw auto auto;
    width: 35cqw;
    max-height: 11.4cqw;
    overflow-y: auto;
    padding: 0.6em 0.9em;
    border: 0;
    border-radius: 4px;
    background: #fffaeeee;
    box-shadow: 0 2px 8px #0002;
    font-size: max(11.5px, 0.88cqw);
    line-height: 1.35;
  }
}
