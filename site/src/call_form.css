/* The answers on the last row share it, so the longest has room. */
.choices.answers { display: flex; flex-wrap: wrap }
.answers > label { flex: 1 1 8.5rem }
