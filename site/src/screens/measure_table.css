.input { width: 8rem }
