// A small picture of each thing that can be screwed to a board.
import ../../share/circuits { Fitting }

pub view FittingPicture(fitting: Fitting) {
  <svg class="fitting" viewBox="0 0 48 48" aria-hidden="true">
    match fitting {
      :isolator => {
        <Plate/>
        <circle cx="24" cy="24" r="13" class="yellow"/>
        <rect x="20.5" y="10" width="7" height="28" rx="3.5" class="red"/>
      }
      :breaker => {
        <rect x="12" y="2" width="24" height="44" rx="3" class="case"/>
        <path d="M12 13h24M12 35h24"/>
        <rect x="18" y="18" width="12" height="9" rx="1.5" class="dark"/>
        <path d="M22 7.5h4M22 40.5h4"/>
      }
      :fuse => {
        <Plate/>
        <rect x="18" y="10" width="12" height="28" rx="2" class="case"/>
        <path d="M18 10h12v7h-12zM18 31h12v7h-12z" class="brass"/>
      }
      :earth_bar => {
        <rect x="2" y="12" width="44" height="24" rx="3" class="green"/>
        <rect x="6" y="18" width="36" height="12" rx="1.5" class="brass"/>
        <path d="M12 22v4M20 22v4M28 22v4M36 22v4"/>
      }
      :junction => {
        <Disc/>
        <path d="M20 11h8v7h-8zM20 30h8v7h-8zM11 20h7v8h-7zM30 20h7v8h-7z" class="brass"/>
      }
      :lamp => {
        <Disc/>
        <circle cx="24" cy="24" r="13" class="yellow"/>
        <path d="M15 15l18 18M33 15l-18 18"/>
      }
      :switch => {
        <Plate/>
        <rect x="18" y="14" width="12" height="20" rx="2"/>
        <path d="M18 24h12"/>
      }
      :socket => {
        <Plate/>
        <path d="M22.5 13h3v8h-3zM12 29h7v3h-7zM29 29h7v3h-7z" class="dark"/>
      }
      :fan => {
        <Plate/>
        <circle cx="24" cy="24" r="15"/>
        <path
          d="M24 24c-8-8 4-16 4-8zM24 24c8-8 16 4 8 4zM24 24c8 8-4 16-4 8zM24 24c-8 8-16-4-8-4z"
          class="dark"
        />
      }
      :heater => {
        <Plate/>
        <path d="M12 35v-19a3 3 0 0 1 6 0v16a3 3 0 0 0 6 0v-16a3 3 0 0 1 6 0v16a3 3 0 0 0 6 0v-19"/>
      }
      :contactor => {
        <rect x="6" y="3" width="36" height="42" rx="3" class="case"/>
        <rect x="6" y="15" width="36" height="18" class="dark"/>
        <path
          d="M11 7h5v4h-5zM21.5 7h5v4h-5zM32 7h5v4h-5zM11 37h5v4h-5zM21.5 37h5v4h-5zM32 37h5v4h-5z"
          class="brass"
        />
      }
      :stop_button => {
        <Plate/>
        <circle cx="24" cy="24" r="12" class="red"/>
      }
      :start_button => {
        <Plate/>
        <circle cx="24" cy="24" r="12" class="green"/>
      }
      :motor => {
        <Disc/>
        <path d="M16 31v-15l8 10 8-10v15"/>
      }
      :terminal => {
        <Disc/>
        <circle cx="24" cy="24" r="10" class="brass"/>
        <path d="M18 30l12-12"/>
      }
    }
  </svg>
}

view Plate() {
  <rect x="3" y="3" width="42" height="42" rx="5" class="case"/>
}

view Disc() { <circle cx="24" cy="24" r="21" class="case"/> }
