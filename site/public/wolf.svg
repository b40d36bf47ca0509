<svg xmlns="http://www.w3.org/2000/svg" viewBox="-50 -50 100 100">
  <path fill="#8b929c" d="M-12-26H12L31-49 36-14 46 8 0 47-46 8-36-14-31-49Z"/>
  <path fill="#ffc53d" d="M7 2 12-8 28-11 21 1ZM-7 2-12-8-28-11-21 1Z"/>
  <path fill="#1d1f25" d="M-9 22H9L0 34Z"/>
</svg>
