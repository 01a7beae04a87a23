.lane-card { --plot: 13rem; align-content: start }
.lane-card header { margin: 0; display: flex; align-items: center; justify-content: space-between }
.lane-card h2 { margin: 0; font-size: 1rem }
.figure { margin: 0; font-size: 1.6rem; font-weight: 800; line-height: 1.1 }
.history { position: relative; display: flex; gap: 3px; padding-left: 3.2rem }
.plot { position: absolute; inset: 0 0 auto 3.2rem; height: var(--plot) }
.step { flex: 1; min-width: 0; text-align: center }
.step small { display: block; margin-top: 0.6rem; color: var(--muted-foreground); font-size: 0.7rem; line-height: 1.2 }
.step.now { flex: 1.4; margin-left: 0.5rem }
.step.now small { color: inherit; font-weight: 700 }
.bar { position: relative; height: var(--plot); box-shadow: 0 5px var(--hatch) }
.bar.repaved { box-shadow: 0 7px var(--load) }

.dot { --tone: var(--sure); width: 0.85rem; height: 0.85rem; border: 2px solid var(--card); border-radius: 50%; background: var(--tone) }
.dot[data-kind="strike"] { --tone: var(--too-low); border-radius: 2px; rotate: 45deg }
.dot[data-kind="measurement"] { --tone: var(--measured); border-radius: 2px }
.bar .dot { position: absolute; left: 50%; translate: -50% 50% }

.history-key { display: flex; flex-wrap: wrap; gap: 0.2rem 1.1rem; margin: 0; padding: 0; list-style: none }
.history-key li { display: flex; align-items: center; gap: 0.4rem; margin: 0; font-size: 0.8rem }
.history-key .repaved { width: 1.2rem; height: 7px; background: var(--load) }
