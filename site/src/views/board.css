svg {
  display: block;
  width: 100%;
  border-radius: 18px;
  box-shadow: 0 10px 30px #1c203026;
  user-select: none;
}

.peg { fill: #7d828c }
