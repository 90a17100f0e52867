/* A bold digit is well under 0.69em wide, so this leaves a gap between neighbors. */
.digits { font-size: min(1em, var(--room, 100vw) / var(--length) / 0.69); line-height: 1 }
