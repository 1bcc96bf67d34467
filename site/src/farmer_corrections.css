.corrections > li { display: grid; gap: .15rem }
.corrections p { margin: 0 }
