.history { margin-bottom: 0.75rem; font-size: 0.82rem }
.history :global(:is(th, td)) { border-color: var(--rule); vertical-align: baseline; white-space: nowrap }
.history :global(:is(th, td):nth-child(2)) { width: 100%; padding-inline: 0.75rem; white-space: normal }
