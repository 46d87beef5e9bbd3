.cheering :global(.figure > g) { animation: cheer 0.35s ease-out 12 alternate; }
.cheering :global(.pip > g), .cheering :global(.mom > g) { animation-delay: 0.2s; }

@keyframes cheer {
  to { translate: 0 -10px; }
}
