.cloud, .settled, .working { transform-box: fill-box; transform-origin: center }
.cloud { animation: spread 0.9s ease-out }
.settled { animation: spread 0.6s 0.3s backwards }
.working { transform-origin: bottom; animation: squeeze 0.3s 3 }

@keyframes spread {
  from { scale: 0.2; opacity: 0 }
}

@keyframes squeeze {
  50% { scale: 1.1 0.92 }
}
