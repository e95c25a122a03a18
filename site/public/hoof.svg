<svg xmlns="http://www.w3.org/2000/svg" viewBox="-16 -16 32 32">
  <path fill="#3f6b35" d="M -1.5 -14 C -12 -9 -15 4 -11 11 Q -6 16 -1.5 11 Z"/>
  <path fill="#e8501a" d="M 1.5 -14 C 12 -9 15 4 11 11 Q 6 16 1.5 11 Z"/>
</svg>
