<svg xmlns="http://www.w3.org/2000/svg" viewBox="0 0 32 32">
  <rect width="32" height="32" rx="7" fill="#10141f"/>
  <path d="M12.5 29l1.3-10h4.4l1.3 10zM14.3 15l.6-5h2.2l.6 5zM15.2 7.5l.3-3h1l.3 3z" fill="#ffc53d"/>
</svg>
