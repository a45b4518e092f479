textarea { min-height: 9rem }
.mark-fields { display: grid; grid-template-columns: repeat(auto-fill, minmax(14rem, 1fr)); gap: .5rem 2.5rem }
.mark-fields label { display: flex; justify-content: space-between; gap: .5rem; align-items: center; font-weight: 400 }
.mark-fields input { flex: none; width: 4.5rem; text-align: end }
.total { display: grid; grid-template-columns: 1fr auto; align-items: center; gap: 1rem; margin-top: .5rem; font-weight: 600 }
