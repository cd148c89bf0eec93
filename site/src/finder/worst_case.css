p { display: flex; flex-wrap: wrap; gap: 0 0.4rem; margin: 0 0 0.4rem }
.offsets { margin-left: auto }

.brief { display: block; margin: 0 }
.brief .range { font-weight: inherit }
