.destinations { max-height: 26rem }

@media (max-width: 52rem) {
  .destinations { max-height: 11rem }
}
