input { width: min(16rem, 45%); }
.problem { color: #ff9db4; font-weight: 600; }
