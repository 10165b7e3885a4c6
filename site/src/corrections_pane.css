.corrections { display: grid; gap: .75rem; margin: 0; padding: 0; list-style: none }
.card { display: grid; gap: .5rem; margin: 0; padding: .8rem 1rem 1rem; border-color: var(--private-edge) }
.words { margin: 0; font-size: 1.6rem }
.facts { display: flex; flex-wrap: wrap; align-items: center; justify-content: space-between; gap: .5rem }
.remark { color: var(--gold) }
.lapsed { border-style: dashed; background: none; box-shadow: none }
.lapsed .words { font-size: 1.1rem; filter: grayscale(1) }
.next { justify-items: start; align-items: start; outline: 0 }
.next p { margin: 0 }
.praise b { display: block; color: var(--primary-text); font-size: 2rem }
