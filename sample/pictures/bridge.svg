<svg xmlns="http://www.w3.org/2000/svg" width="640" height="300" viewBox="0 0 640 300">
  <path fill="#e4e4e4" d="M0 0h640v300H0z"/>
  <path fill="#aaa" d="M0 230h640v70H0z"/>
  <path fill="#666" d="M0 180h110l40 120H0zM640 180H530l-40 120h150z"/>
  <path fill="none" stroke="#222" stroke-width="6" d="M0 178h640M110 178l70-90h280l70 90M180 88l70 90 70-90 70 90 70-90"/>
</svg>
