:root {
  color-scheme: light dark;
  --line: #8884;
  --quiet: light-dark(#59636e, #9aa4af);
  --bad: light-dark(#b3261e, #ff8a80);
  --warning: light-dark(#8a5a00, #f0c060);
  --link: light-dark(#0b5cad, #79b8ff);
}

body { margin: 0; font: 15px/1.5 system-ui, sans-serif; }
header, main { padding: 0.75rem max(1rem, 50% - 34rem); }
header, nav, form { display: flex; flex-wrap: wrap; gap: 0.5rem 1.25rem; }
header { align-items: center; border-bottom: 1px solid var(--line); }
nav { flex: 1; }
main { overflow-x: auto; }
main form { align-items: end; margin: 1rem 0; }
td form { margin: 0; }

h1 { font-size: 1.5rem; }
h2 { font-size: 1.1rem; margin-top: 2rem; }
a { color: var(--link); text-decoration: none; }
a:hover { text-decoration: underline; }
.brand { color: inherit; font-weight: 600; }
.bad { color: var(--bad); font-weight: 600; }
.warning { color: var(--warning); }
.quiet { color: var(--quiet); }

label { display: grid; color: var(--quiet); }
input, select, button { padding: 0.3rem 0.6rem; font: inherit; }

table { width: 100%; border-collapse: collapse; font-variant-numeric: tabular-nums; }
th, td { padding: 0.4rem 0.6rem; border-bottom: 1px solid var(--line); text-align: left; }
th { color: var(--quiet); font-weight: 500; }
output { padding: 0.5rem; border: 1px solid var(--line); font-family: monospace; user-select: all; }

.note { white-space: pre-wrap; overflow-wrap: anywhere; }

.refused { margin: 0; padding: 0; list-style: none; }
.refused code { display: inline-block; padding: 0 0.3rem; background: var(--line); white-space: pre-wrap; overflow-wrap: anywhere; }

.new { animation: arrive 4s; }
@keyframes arrive { from { background: #f443; } }
