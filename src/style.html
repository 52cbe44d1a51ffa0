<style>
  body { font: 16px/1.4 system-ui, sans-serif; color: #1b1b1b; max-width: 46rem; margin: 1.5rem auto; padding: 0 1rem }
  h1 { margin: .25rem 0; overflow-wrap: anywhere }
  a { color: #9c2f1c }
  p, .quiet { color: #555; margin: .25rem 0 }
  ul { list-style: none; padding: 0 }
  li { padding: .6rem 0; border-bottom: 1px solid #ddd }
  table { width: 100%; table-layout: fixed; border-collapse: collapse; margin-top: 1.5rem; break-inside: avoid }
  caption { text-align: left; font-weight: 700; font-size: 1.15rem; padding: .3rem .4rem; border-bottom: 3px solid #9c2f1c }
  th, td { text-align: left; padding: .3rem .4rem; border-bottom: 1px solid #ddd; overflow-wrap: anywhere }
  thead th { font-size: .8rem; color: #555 }
  .lane, .seed { width: 2.3rem }
  .place { width: 3rem }
  .qualified { width: 1rem }
  .mark { width: 4.6rem }
  .mark, .seed { text-align: right; font-variant-numeric: tabular-nums }
  @media print { body { margin: 0; font-size: 11pt } a { color: inherit; text-decoration: none } }
</style>
