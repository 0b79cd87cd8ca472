.pot-cards { display: grid; grid-template-columns: repeat(auto-fill, minmax(min(18rem, 100%), 1fr)); gap: 0.9rem }

hgroup { break-after: avoid }
