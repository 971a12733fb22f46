.families { display: grid; grid-template-columns: repeat(auto-fill, minmax(min(21rem, 100%), 1fr)); gap: 1rem }
article { --gap: .5rem; align-content: start }
article header { justify-content: space-between }
article p { margin: 0 }
article select { width: auto }
form { max-width: 40rem }
