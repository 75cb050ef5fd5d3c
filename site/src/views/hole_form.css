.hole-form, label { display: flex; align-items: center; gap: 0.5rem }
label { font-size: 0.8rem; white-space: nowrap }
input { width: 4.5rem; min-height: 0; height: 1.625rem; padding-block: 0 }
