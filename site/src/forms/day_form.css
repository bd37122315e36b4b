.when { display: flex; flex-wrap: wrap; align-items: end; justify-content: space-between; gap: 0.75rem }

.lines { display: grid; gap: 0.5rem }
