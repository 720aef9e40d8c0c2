.cloth { position: absolute; inset: 0; width: 100%; height: 100% }
.chair { width: 13cqw; height: 13cqw }
