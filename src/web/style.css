:root { color-scheme: light dark; font: 15px/1.45 system-ui, sans-serif; }
body { max-width: 76rem; margin: 0 auto; padding: 1rem 1.5rem 3rem; }
header { display: flex; align-items: center; justify-content: space-between; gap: 1rem; }
h1 { font-size: 1.4rem; }
h1 a { color: inherit; text-decoration: none; }
h2 { font-size: 1.1rem; margin: 1.75rem 0 0.5rem; }
input, button { font: inherit; padding: 0.3rem 0.6rem; }
.fields { display: flex; flex-wrap: wrap; align-items: end; gap: 0.75rem; }
.fields label { display: grid; gap: 0.2rem; }
.fields input { width: 9rem; }
.problem { border-left: 4px solid #d33; background: #d332; padding: 0.5rem 0.75rem; }
.scroll { overflow: auto; }
table { border-collapse: collapse; font-variant-numeric: tabular-nums; }
th, td { border-bottom: 1px solid #8884; padding: 0.3rem 0.7rem; text-align: right; }
td { white-space: nowrap; }
th:first-child, td:first-child { text-align: left; }
tr.best { font-weight: bold; background: #2a53; }
meter { width: 4rem; margin-left: 0.5rem; }
nav { display: flex; flex-wrap: wrap; gap: 1rem; margin: 0.75rem 0; }
.views { font-size: 1.1rem; margin-top: 1.75rem; padding-bottom: 0.5rem; border-bottom: 1px solid #8884; }
a[aria-current="true"] { color: inherit; font-weight: bold; text-decoration: none; }
