#retry { scroll-margin-top: 100vh }
