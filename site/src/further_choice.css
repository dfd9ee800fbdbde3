.further-choice { display: flex; flex-wrap: wrap; align-items: center; gap: 0.3rem 0.75rem; width: 100%; margin-block: 0.5rem 0.2rem }
p { font-size: 0.86rem }
