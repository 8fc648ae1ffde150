.editor { display: grid; grid-template-columns: repeat(auto-fit, minmax(min(26rem, 100%), 1fr)); gap: 0.5rem 1.5rem }
.half { display: grid; grid-template-columns: 3.2rem 1fr 1.15fr 1fr; align-items: center; gap: 0.3rem; font-size: 0.85rem }
select { width: 100%; min-width: 0 }

@container (max-width: 30rem) {
  .half { grid-template-columns: repeat(3, 1fr) }
  .half b { grid-column: 1 / -1 }
}
