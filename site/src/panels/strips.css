.ruler, .strip { position: relative; display: block; overflow: hidden }
.ruler { flex: none; height: 1.1rem; margin: 0 0.75rem; font-size: 0.72rem; color: var(--muted-foreground) }
.ruler span { position: absolute; padding: 0 0.25rem; border-left: 1px solid #b9a67f; white-space: nowrap }
.ruler .now { background: var(--sheet); border-left: 2px solid var(--ink); color: var(--ink); font-weight: 600 }

.strip { height: 0.875rem; border-radius: 3px; background: #eee3cb }
i { position: absolute; top: 0 }
.dawn { height: 100%; border-left: 1px solid #b9a67f }
.meeting { top: 50%; width: 0.55rem; height: 0.55rem; translate: -50% -50%; rotate: 45deg; background: #cf3f5b; outline: 1px solid var(--sheet) }
.later { right: 0.3rem; font-size: 0.68rem; line-height: 0.875rem }
.stay { height: 50%; background: var(--coat) }
.stay.lower { top: 50% }
