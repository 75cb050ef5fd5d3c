svg { display: block; width: 100%; height: 100% }
.settling { animation: settle ease-in-out }

@keyframes settle {
  0% { rotate: var(--from) }
  16.7% { rotate: calc(var(--from) * -0.55) }
  33.3% { rotate: calc(var(--from) * 0.3) }
  50% { rotate: calc(var(--from) * -0.16) }
  66.7% { rotate: calc(var(--from) * 0.08) }
  83.3% { rotate: calc(var(--from) * -0.03) }
  100% { rotate: 0deg }
}

@media (prefers-reduced-motion: reduce) {
  .settling { animation: none }
}
