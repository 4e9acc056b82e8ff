<svg xmlns="http://www.w3.org/2000/svg" viewBox="0 0 7 7" shape-rendering="crispEdges">
  <path fill="#fffaf0" d="M0 0h7v7H0z"/>
  <path fill="#211c33" d="M2 0h3v1H2zM1 1h1v3H1zM5 1h1v3H5zM2 4h1v1H2zM4 4h1v1H4z"/>
  <path fill="#f9411f" d="M2 1h3v3H2zM3 4h1v2H3zM0 6h5v1H0z"/>
  <path fill="#2088f8" d="M5 6h2v1H5z"/>
</svg>
