<style>
  body { font: 15px/1.5 system-ui, sans-serif; color: #1f2933; max-width: 62rem; margin: 2rem auto; padding: 0 1rem }
  ul { list-style: none; padding: 0 }
  table { border-spacing: 1px 3px; table-layout: fixed; width: 100%; font-size: 12px }
  th { font-weight: normal; text-align: left; white-space: nowrap }
  .side { width: 5.5rem; padding-left: 0.5rem }
  td[title] { text-align: center; padding: 0 }
  .key { display: inline-block; width: 1.2rem; text-align: center; margin-left: 1rem }
  .past { background: #f5f7fa; color: transparent }
  .asleep { background: #e4e7eb; color: transparent }
  .quiet { background: #52606d; color: #e4e7eb }
  .planned { background: #7cc4fa; color: #0b4f8a }
  .avoided { background: #1f8a4c; color: white }
  .slow { background: #f9b25c; color: #5c3000 }
  .demo { background: #7b3fc4; color: white }
</style>
