.input { width: min(8rem, 26vw) }
