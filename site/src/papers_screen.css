.paper-cards { display: grid; grid-template-columns: repeat(auto-fill, minmax(min(19rem, 100%), 1fr)); gap: 1rem; padding: 0; list-style: none }
.paper-card { position: relative; display: grid; gap: 1rem; align-content: space-between; margin: 0; overflow-wrap: anywhere }
