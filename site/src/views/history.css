.history { margin-bottom: 0.75rem; font-size: 0.82rem }
.history :global(:is(div, table, tr, th, td)) { background: none; box-shadow: none; font-size: inherit }
.history :global(div:has(> table)) { border: 0; border-radius: 0 }
.history :global(:is(th, td)) { height: auto; padding: 0.3rem 0; border-color: var(--rule); vertical-align: baseline; white-space: nowrap }
.history :global(:is(th, td):nth-child(2)) { width: 100%; padding-inline: 0.75rem; white-space: normal }
