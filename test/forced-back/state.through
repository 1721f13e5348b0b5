go-back:2521521196
